// The front page, which anyone may read.
import icons { Icon }
import ../../share/direction { isolated }
import ../../src/published { Listing }
import ./layout { Layout }
import ./typed_text { LinkedTitle, Passage }

view HomeScreen() at "/" in Layout {
  live listings = await Server.published.list()

  <main class="flow">
    <div class="hero">
      <div class="stack">
        <h1>"Write the letter your whole street can sign."</h1>
        <p class="muted">
          "Everyone has something that has to be said, and something they'd never put their name to. Find out which is which before the letter goes to town hall."
        </p>
        <div>
          <a class="button primary" href="/letters">
            "Help write one"
            <Icon name={icons.arrow_right}/>
          </a>
        </div>
      </div>
      <ol>
        <Step title="Propose and mark">
          "Add a paragraph. Mark the ones you insist on, and the ones you couldn't sign."
        </Step>
        <Step title="Find the common ground">
          "The editor sees who each addition or cut would win over, and who it would lose."
        </Step>
        <Step title="Sign the exact words">
          "The wording is frozen, and your name appears only if you sign that very version."
        </Step>
      </ol>
    </div>
    <section>
      <h2>"Open letters"</h2>
      if @listings.is_empty() { <p class="empty">"No letter has been published yet."</p> }
      <ul class="letter-cards">
        for listing in @listings { <ListingCard listing={listing}/> }
      </ul>
    </section>
  </main>
}

view Step(title: Str, children: view()) {
  <li><strong>{title}</strong><p class="muted">children()</p></li>
}

view ListingCard(listing: Listing) {
  <li class="card letter-card">
    <LinkedTitle title={listing.title} href="/read/{listing.id}/{listing.number}"/>
    <small>"To {isolated(listing.recipient)}"</small>
    <Passage class="opening" words={listing.opening}/>
    <div class="row">
      <span class="badge primary">
        {listing.signature_count.with_noun("signature", "signatures")}
      </span>
    </div>
  </li>
}
