// Writes and recognises file names such as 20270106_B07_liver_x10+dapi+gfp.tiff.

import twoway {
  Template, Values, choice, digits, int, letters, literal, optional, repeated, text, word,
}

data Image {
  date: Int,
  row: Text,
  column: Int,
  sample: Text,
  dilution: Int?,
  stains: List<Text>,
  format: Text,
}

fn image_values(image: Image) -> Values {
  Values()
    .with_int("date", image.date)
    .with_text("row", image.row)
    .with_int("column", image.column)
    .with_text("sample", image.sample)
    .with_optional("dilution", image.dilution.map(factor => Values().with_int("factor", factor)))
    .with_repeated("stains", image.stains.map(stain => Values().with_text("stain", stain)))
    .with_text("format", image.format)
}

fn image_from(values: Values) -> Image {
  Image {
    date: values.int("date"),
    row: values.text("row"),
    column: values.int("column"),
    sample: values.text("sample"),
    dilution: values.optional("dilution").map(dilution => dilution.int("factor")),
    stains: values.repeated("stains").map(item => copy item.text("stain")),
    format: values.text("format"),
  }
}

fn file_names(stain_mark: Str) -> Template {
  Template([
    digits("date", 8),
    literal("_"),
    word("row", ascii_set("ABCDEFGH"), 1, 1),
    digits("column", 2, min: 1, max: 12),
    literal("_"),
    text("sample"),
    optional("dilution", [literal("_x"), int("factor", min: 2)]),
    repeated("stains", [literal(stain_mark), word("stain", letters)]),
    literal("."),
    choice("format", ["png", "tif", "tiff"]),
  ])
}

pub fn show() {
  // With "_" before each stain, "_x" could be a dilution or the start of a stain.
  _ = file_names("_") catch e { Console.print("Refused: {e}") }

  names = file_names("+")
  var image = names.parse("20270106_B07_liver_x10+dapi+gfp.tiff", image_from)
  Console.print(
    "Well {image.row}{image.column} has {image.sample}, with {image.stains.join(" and ")}"
  )

  image.sample = "left kidney"
  image.dilution = none
  Console.print(names.print(image, image_values))

  image.column = 13
  Console.print(names.print(image, image_values) catch e { "Not printed: {e}" })
}
