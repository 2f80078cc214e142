// Names a picture, and the files that its answers are saved in.
import cli
import ./options { Options }

// What's saved for each picture. The sheet comes last, so that it's never newer than the others.
pub table Answer | suffix: Str {
  marked         | "-marked.png"
  cell_list      | "-cells.csv"
  sheet          | "-sheet.txt"
}

// The file's name, without its folder.
pub fn name_of(file: cli.File) -> Text {
  (whole, last) = file.text().cut_last('/')
  last else whole
}

// The same, without its extension.
pub fn stem_of(file: cli.File) -> Text {
  name = name_of(file)
  (before, extension) = name.cut_last('.')
  if extension is none or before.is_empty() { name } else { before }
}

pub fn answer_path(options: Options, file: cli.File, answer: Answer) -> Path {
  name = stem_of(file) + answer.suffix
  "{options.out.path()}/{name}"
}
