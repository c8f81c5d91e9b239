// A letter that's taken down has no public page, but may be put back with the names that it had.
import locale
import ../../src/signing
import ./sign_card { withdraw }

// Lists the user's signatures on all such letters, or just on the one with `letter_id`.
pub view HiddenSignatures(letter_id: Text? = none) {
  live all = Server.signing.my_hidden()
  live shown = (@all else []).filter(it => letter_id is none or letter_id == it.id)

  if @shown.is_empty() { return }

  <section class="card stack">
    <p>"If staff put back a letter that they took down, your name on it is public again."</p>
    <ul class="list" tabindex="-1">
      for signature in @shown key "{signature.id}/{signature.number}" {
        <li>
          <div>
            "Version {signature.number} of a letter that's taken down"
            <small>"You signed it on {locale.date_time(signature.signed_at)}."</small>
          </div>
          <button
            on.click={
              await withdraw(
                signature.id,
                signature.number,
                "You can't sign it again while it's down.",
              )
            }
          >
            "Take my name off"
          </button>
        </li>
      }
    </ul>
  </section>
}
