// The layout that an answer's table and the summary's share.

const width = 12

pub fn line(cells: [Text]) -> Text { cells.map(cell => cell.pad_start(width)).join(" ") + "\n" }
