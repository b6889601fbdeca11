// The largest space that fits and has the picture's proportions.
pub view Worktop(children: view()) {
  <div class="worktop">
    // This takes the focus when a handle that had it goes.
    <div class="stage" tabindex="-1">children()</div>
  </div>
}
