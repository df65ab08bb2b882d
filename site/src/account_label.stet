// An account as a host sees it. Anyone can call themselves anything, so the name is kept to one
// line, where it can neither pass for the address nor push that out of sight.

// `email` is none once the account has been deleted.
pub view AccountLabel(name: Str, email: Str?) {
  <div class="account">
    <div class="name">{name}</div>
    if email is some(address) { <div class="address">{address}</div> }
  </div>
}
