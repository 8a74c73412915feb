// Places all the lettering on a chart. Like everything else, it's inside the horizon.
import ./caption { has_title_first, is_moved_whole }
import ./chart { Chart }
import ./disc
import ./labels { Label }
import ./names { are_names_of }
import ./page { Page }

table Cardinal | letter: Str | azimuth: F64 {
  north        | "N"         | 0.0
  east         | "E"         | 90.0
  south        | "S"         | 180.0
  west         | "W"         | 270.0
}

const cardinal_distance = 9400

pub fn for_chart(chart: Chart) -> List<Label> {
  // Every chart has its whole caption, once.
  claim is_moved_whole(
    result.filter(label => label.style is :title | :caption),
    caption.usual_lines(chart),
  )

  // That begins with its title, word for word, if it has one.
  claim has_title_first(result.filter(label => label.style is :title | :caption), chart.title)

  // Each body that's drawn is named once, and no other is.
  claim are_names_of(result.filter(label => label.style is :body_name), chart.marks)

  var page = Page.new(chart)
  cardinals = cardinal_points()
  for letter in cardinals { page.add(letter) }

  // The caption chooses before the names, since it can't be left out.
  caption_lines = caption.place(chart, page)
  for line in caption_lines { page.add(line) }

  body_names = names.for_bodies(chart.marks, edit page)

  // Stars choose next, since a figure's name has more places to go.
  star_names = names.for_stars(chart.dots, edit page)
  other_names = star_names + names.for_figures(chart.outlines, edit page)

  proof styles_tell_apart(cardinals, caption_lines, body_names, other_names)
  cardinals + caption_lines + body_names + other_names
}

proof fn styles_tell_apart(
  cardinals: [Label],
  caption: [Label],
  body_names: [Label],
  other_names: [Label],
) {
  require every label in cardinals { label.style is :cardinal }
  require every label in caption { label.style is :title | :caption }
  require every label in body_names { label.style is :body_name }
  require every label in other_names { label.style is :star_name | :figure_name }

  claim (cardinals + caption + body_names + other_names).filter(
    label => label.style is :title | :caption
  ) == caption
  claim (cardinals + caption + body_names + other_names).filter(label => label.style is :body_name)
    == body_names

  // No other label is in the caption's styles.
  filter_none(cardinals, label => label.style is :title | :caption)
  filter_all(caption, label => label.style is :title | :caption)
  filter_none(body_names, label => label.style is :title | :caption)
  filter_none(other_names, label => label.style is :title | :caption)

  // Nor is any other in the style of the bodies' names.
  filter_none(cardinals, label => label.style is :body_name)
  filter_none(caption, label => label.style is :body_name)
  filter_all(body_names, label => label.style is :body_name)
  filter_none(other_names, label => label.style is :body_name)
}

fn cardinal_points() -> List<Label> {
  Cardinal.all.map(cardinal => {
    at = disc.polar(cardinal_distance, cardinal.azimuth)
    Label { text: cardinal.letter, style: :cardinal, x: at.x, y: at.y }
  })
}
