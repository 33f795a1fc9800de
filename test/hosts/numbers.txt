
type Doc = Int
type Pane = u8

fn doc(number: Int) -> Doc { number }

fn pane(number: Int) -> Pane { u8(number) }
