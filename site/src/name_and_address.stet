// Names can repeat, and anyone can choose any, so the runner tells people apart by their addresses.

pub view NameAndAddress(name: Str, address: Str) {
  <span class="person"><span>{name}</span> " " <small class="muted">{address}</small></span>
}
