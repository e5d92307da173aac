// How a coordinator is shown someone. People choose their names, which may repeat or imitate an
// address, so the real address has a line of its own and is never cut short.
pub view NameAndEmail(name: Str, email: Str) {
  <span class="person"><span>{name}</span>" "<small class="email">{email}</small></span>
}
