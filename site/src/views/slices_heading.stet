// The heading over a list of slices, which gives the way of the cut.
pub view SlicesHeading(id: Literal, title: Str) {
  <h2 id={id}>"{title} " <small>"each row, left to right"</small></h2>
}
