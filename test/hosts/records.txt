
data Doc { folder: Text, file: Int, revision: Int? }
data Pane { window: Int, is_split: Bool }

fn doc(number: Int) -> Doc { Doc { folder: "src", file: number, revision: none } }

fn pane(number: Int) -> Pane { Pane { window: number, is_split: false } }
