// Showing a mark, and choosing one.
import ../../share/marks { Mark, mark_label }

pub view MarkChip(mark: Mark) {
  <span class="mark-chip"><b class="mark mark-{mark}">"{mark}"</b>" {mark_label(mark)}"</span>
}

// One of the five choices in a `.mark-picker`. `children` is its radio button.
pub view MarkChoice(mark: Mark, children: view()) {
  <label>children()<MarkChip mark={mark}/></label>
}
