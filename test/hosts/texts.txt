
type Doc = Text
type Pane = Text

fn doc(number: Int) -> Doc { "file_{number}.c" }

fn pane(number: Int) -> Pane { "pane {number}" }
