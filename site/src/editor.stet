// The comic that's open.
import ./rules/lettering
import ./rules/sample

pub var comic = sample.story()
pub var page_index = 0

pub live scenes = lettering.letter_page(@comic.pages[@page_index])

pub fn show_page(index: Int) { @page_index = index }
