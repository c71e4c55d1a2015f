// A whole made puzzle as one word of text, which is how it's kept and how it goes in a link.
import codec
import json { Json }
import ./design { Design, Title }
import ./layout { Chart, Fault, Layout }

// Links outlive the page that wrote them, so this is checked as a saved type is.
data Parcel { title: Title, chart: Chart }
Parcel is Json { is_saved = true }

pub type Damage = unreadable | breaks(Fault)

// Base64 has no punctuation for a chat app to trim, and JSON can't be cut short unnoticed.
pub fn pack(design: Design) -> Text {
  codec.base64_url(json.encode(Parcel { title: design.title, chart: design.layout.chart() }))
}

pub fn unpack(packed: Str) -> Design fails Damage {
  // A link opens exactly the puzzle that was shared.
  claim every design: Design {
    if pack(design) returns word and word == packed {
      succeeds and result.title == design.title and result.layout.chart() == design.layout.chart()
    }
  }

  bytes = codec.from_base64_exact(packed, codec.base64_url_safe) else fail :unreadable
  parcel = json.try_decode<Parcel>(bytes.utf8() else fail :unreadable) else fail :unreadable
  layout = Layout.of(parcel.chart) catch fault { fail :breaks(fault) }
  Design { title: parcel.title, layout }
}
