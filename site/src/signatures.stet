// The names at the foot of a letter.
import ../../share/direction { isolated }
import ../../src/published { Signer }

pub view Signatures(signers: [Signer]) {
  <footer class="signatures">
    if signers.is_empty() {
      <p class="muted">"Nobody has signed this version."</p>
    } else {
      <h2>"Signed by {signers.size.with_noun("neighbor", "neighbors")}"</h2>
      <ol>
        for i, signer in signers key i {
          <li><span>{isolated(signer.name)}</span><small>{isolated(signer.detail)}</small></li>
        }
      </ol>
    }
  </footer>
}
