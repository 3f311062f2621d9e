// What tells people apart, since they may share a name.
import icons { Icon }

// This is a block of its own, so that no name can run into it or reverse it.
pub view Address(address: Str) {
  <p class="address"><Icon name={icons.mail}/>{address}</p>
}
