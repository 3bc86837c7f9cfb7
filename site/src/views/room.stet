// A place for words that come and go. It's always as tall as `longest` would be, so they can't move
// what's below them, nor shorten a page that's scrolled to its foot.
pub view Room(longest: Str, children: view(), ...div) {
  <div class="room" data-longest={longest} ...><div>children()</div></div>
}
