// The size of the record book. It's a port so that a test can see a season end without waiting two
// hours for it.
import ../town/world

pub port Book {
  most_lots() -> Size
}

pub data FullSize {}

pub FullSize is Book {
  fn most_lots(self) -> Size { world.book_size }
}
