// Finds the form in one message, which may have it quoted, pasted as code or above a signature.

import ../blank/layout { Layout }
import ../text/tokens { Page }
import ./align { Alignment }
import ./email/headers
import ./email/signature_labels
import ./index { Index }
import ./matching { Match, Matcher }
import ./tables

// Aligns a message that's quoted to some depth. Any marks beyond that are dropped too, if that lets
// the form be found in it. `labeled` has the fields whose labels are in its other parts.
pub fn find_form(
  layout: Layout,
  index: Index,
  take page: Page,
  depth: Int = 0,
  labeled: [Size] = [],
) -> (Page, Alignment) {
  from page
  claim result.0.text == old page.text

  if page.has_quotes() {
    extent = page.extent(page.all())
    var bare = tokens.split_part(page.text, extent, quotes: tokens.all_quotes)
    aligned = align_pasted(layout, index, edit bare, labeled)
    has_more = bare.lines().any(line => bare.quote_depth(line.start) > depth)
    if not has_more or is_form_quoted(layout, bare, aligned.matches, depth) {
      return (bare, aligned)
    }

    if depth > 0 { page = tokens.split_part(page.text, extent, quotes: depth) }
  }

  aligned = align_pasted(layout, index, edit page, labeled)
  (page, aligned)
}

// Whether the form itself has more than `depth` quote marks. If not, any other ">" was typed.
fn is_form_quoted(layout: Layout, page: Page, matches: [Match], depth: Int) -> Bool {
  matches.any(found => {
    anchor = layout.anchors[found.anchor]
    own = if anchor.lead.has('>') { anchor.quote_depth } else { 0 }
    anchor.role is not :hint(_) and page.quote_depth(found.range.start) > depth + own
  })
}

// The whole form may have been pasted into a code block.
fn align_pasted(layout: Layout, index: Index, edit page: Page, labeled: [Size]) -> Alignment {
  claim page.text == old page.text

  aligned = align_message(layout, index, edit page, labeled)
  is_pasted = page.has_fences()
    and aligned.matches.all(found => layout.anchors[found.anchor].role is :hint(_))
  if not is_pasted { return aligned }
  page.ignore_fences()
  align_message(layout, index, edit page, labeled)
}

fn align_message(layout: Layout, index: Index, edit page: Page, labeled: [Size]) -> Alignment {
  claim page.text == old page.text

  tables.remove_frames(layout, index, edit page)
  original = headers.find_original(Matcher.unscoped(layout, index, page))
  matcher = Matcher.new(layout, index, page, skipped: original)
  matches = align.align(matcher, labeled)
  signature_labels.without_repeats(matcher, matches, labeled)
    else Alignment { matches, scope: matcher.scope }
}
