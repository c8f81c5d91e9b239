// The front page, which anyone may read.
import icons { Icon }
import ./layout { Layout }

view HomeScreen() at "/" in Layout {
  <main class="flow">
    <div class="hero">
      <div class="stack">
        <h1>"Write the letter your whole street can sign."</h1>
        <p class="muted">
          "Everyone has something that has to be said, and something they'd never put their name to. Find out which is which before the letter goes to town hall."
        </p>
        <div>
          <a class="button primary" href="/letters">
            "Help write one"
            <Icon name={icons.arrow_right}/>
          </a>
        </div>
      </div>
      <ol>
        <Step title="Propose and mark">
          "Add a paragraph. Mark the ones you insist on, and the ones you couldn't sign."
        </Step>
        <Step title="Find the common ground">
          "The editor sees who each addition or cut would win over, and who it would lose."
        </Step>
        <Step title="Sign the exact words">
          "The wording is frozen, and your name appears only if you sign that very version."
        </Step>
      </ol>
    </div>
  </main>
}

view Step(title: Str, children: view()) {
  <li><strong>{title}</strong><p class="muted">children()</p></li>
}
