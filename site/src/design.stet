// A puzzle that a player has made, which may or may not have a par.
import ./layout { Layout }

pub type Title = Text where it.char_count() <= 40

pub data Design { title: Title, layout: Layout }

pub fn Design.name(self) -> Str {
  if @title.is_blank() { "Untitled" } else { @title }
}

pub fn Design.is_same(self, other: Design) -> Bool {
  @title == other.title and @layout.chart() == other.layout.chart()
}
