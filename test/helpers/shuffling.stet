import rasterview { View }

// Cuts a square view into `count` by `count` parts, and reflects their places in the diagonal.
pub fn shuffled(view: View, count: Int) -> View {
  part = view.width / count
  View.stacked(List.filled_by(count, row => {
    View.side_by_side(
      List.filled_by(count, column => view.crop(row * part, column * part, part, part))
    )
  }))
}
