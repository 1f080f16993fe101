// A copy of some sections of a file, so that the memory of the rest can be used again.
import parallel
import ./scanning { Passage }
import ./survey { Section }

const sections_in_page = 512

pub type Excerpt { pages: List<Page> }

// `text` has each section's function and then its lines.
type Page { text: Text, marks: List<Mark> }

type Mark { start: Int, name_size: Int, size: Int, first_line: Int }

pub fn Excerpt.new(sections: [Section]) -> Excerpt {
  Excerpt { pages: parallel.map(sections.chunks(sections_in_page).list(), Page.new) }
}

fn Page.new(sections: [Section]) -> Page {
  var page = Page { text: "", marks: [] }
  page.text.reserve(sections.sum(section => section.function.size + section.passage.size + 1))
  for section in sections {
    Passage { text, size, first_line } = section.passage
    page.marks.push(Mark {
      start: page.text.size,
      name_size: section.function.size,
      size,
      first_line,
    })

    page.text.add(section.function)
    page.text.add(text[..size])
    page.text.push('\n')  // The file's last line may have no ending.
  }

  page
}

pub fn Excerpt.sections(self) -> List<Section> {
  var sections = List<Section>()
  for page in @pages {
    for Mark { start, name_size, size, first_line } in page.marks {
      passage = Passage { text: page.text[start + name_size..], size, first_line }
      sections.push(Section { function: page.text[start..start + name_size], passage })
    }
  }

  sections
}
