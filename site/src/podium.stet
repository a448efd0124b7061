// A spotlight for portraits, which takes up the panel's spare height and goes if there's too
// little.
pub view Podium(children: view()) {
  <div class="space" aria-hidden="true">
    <div class="podium">children()</div>
  </div>
}
