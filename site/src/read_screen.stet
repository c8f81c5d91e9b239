// A frozen version, which anyone may read. The address names the version, so the words on the
// screen never change under a reader.
import icons { Icon }
import locale
import ../../src/published { VersionSummary }
import ../../src/signing
import ./changes_dialog { ChangesDialog }
import ./layout { Layout }
import ./letter_sheet { LetterSheet }
import ./moderating { StrikeButton }
import ./sharing { copy_link }
import ./sign_card { SignCard }
import ./signatures { Signatures }

view ReadScreen(id: Text, number: Int) at "/read/{id}/{number}" in Layout {
  live letter = await Server.published.version(id, number)
  live position = await Server.signing.my_position(id, number)
  live date = locale.moment_date(@letter.frozen_at, :long)

  // The comparison that matters to a reader is with the last version that they signed.
  live compared_with = @position?.signed.last_where(signed => signed < number) else (number - 1)
  var is_comparing = false

  <title>{@letter.contents.title}</title>
  <main class="flow public-letter">
    if number < @letter.newest {
      <p class="alert warning">
        <span>
          "The editor has since frozen a newer version. "
          <a href="/read/{id}/{@letter.newest}">"Read version {@letter.newest}"</a>
        </span>
      </p>
    }
    if @letter.sent_at is some(sent_at) {
      <p class="alert success">
        "The editor marked this letter as sent on {locale.moment_date(sent_at, :long)}."
      </p>
    }
    <div class="with-sidebar">
      <LetterSheet contents={@letter.contents} dateline="Open letter · Version {number} · {@date}">
        <Signatures signers={@letter.signers}/>
      </LetterSheet>
      <aside class="stack">
        <SignCard
          id={id}
          number={number}
          is_open={number == @letter.newest and @letter.sent_at is none}
          position={@position}
        />
        if number > 1 {
          <button on.click={@is_comparing = true}>
            <Icon name={icons.diff}/>"What changed since version {@compared_with}?"
          </button>
        }
        <History id={id} shown={number} history={@letter.history}/>
        <div class="row">
          <button on.click={await copy_link("/read/{id}/{number}")}>
            <Icon name={icons.link}/>"Copy link"
          </button>
          <button on.click={Window.print()}><Icon name={icons.printer}/>"Print"</button>
        </div>
        if @position is not none { <a href="/letters/{id}">"Go to this letter's draft"</a> }
        if @position?.may_strike == true and not @letter.signers.is_empty() {
          <StrikeButton id={id} number={number}/>
        }
      </aside>
    </div>
  </main>
  if @is_comparing {
    <ChangesDialog
      id={id}
      since={@compared_with}
      contents={@letter.contents}
      on.close={@is_comparing = false}
    />
  }
}

view History(id: Text, shown: Int, history: [VersionSummary]) {
  if history.size < 2 { return }

  <nav class="card" aria-label="Versions">
    <ul class="list history">
      for version in history {
        <li>
          <div>
            <a
              href="/read/{id}/{version.number}"
              aria-current={if version.number == shown { "page" }}
            >
              "Version {version.number}"
            </a>
            <small>{locale.moment_date(version.frozen_at)}</small>
          </div>
          <span>{version.signature_count.with_noun("signature", "signatures")}</span>
        </li>
      }
    </ul>
  </nav>
}
