// The page's state: the anthology that's being edited, and the book that follows from it.
import ./rules/anthology { Anthology }
import ./rules/proposal { propose }
import ./sample

pub var current = sample.anthology()

live proposed = propose(@current)
pub live book = @proposed.book
pub live pages_short = @proposed.pages_short

pub live title = if @current.title.is_blank() { "Antología" } else { @current.title }

pub fn change(make_change: fn(edit Anthology)) { make_change(edit @current) }
