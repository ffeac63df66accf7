// How far across and down an arrow key goes.
pub fn direction(key: Str) -> (Int, Int)? {
  match key {
    "ArrowLeft" => (-1, 0)
    "ArrowRight" => (1, 0)
    "ArrowUp" => (0, -1)
    "ArrowDown" => (0, 1)
    else => none
  }
}
