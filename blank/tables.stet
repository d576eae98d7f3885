// Finds the grids that are drawn as tables, so that they can be read without their frames.

part of layout

// Returns the numbers of the lines that have such a grid's column headings and rows.
fn find_table_lines(page: Page) -> Set<Int> {
  framed = page.lines()
    .filter(line => frames.has_frame(page, line))
    .map(line => page.tokens[line.start].line)
  var found = Set<Int>()
  if framed.is_empty() { return found }
  var bare = copy page
  bare.remove_frame(frames.find(page, _ => true))
  outline = Outline { page: bare, lines: lines.split(bare) }
  var grids = outline.find_grids().lines

  // A row whose headings weren't found is a grid by itself.
  for index, line in outline.lines {
    ends_with_box = line.pieces.last() is some(:box(_))
    if ends_with_box and outline.row_at(index) is not none { grids.push([index]) }
  }

  for grid in grids {
    numbers = grid.map(index => bare.tokens[outline.lines[index].range.end - 1].line)
    first_frame = framed.get(framed.partition_point(number => number < numbers[0]))
    if first_frame is some(number) and number <= numbers[numbers.size - 1] { found.extend(numbers) }
  }

  found
}

// Takes the frames off a form's tables, and returns what the lines of those tables say.
fn remove_frames(edit page: Page) -> Map<Text, Bool> {
  numbers = find_table_lines(page)
  if numbers.is_empty() { return Map() }
  known = page.lines().filter(line => numbers.has(page.tokens[line.start].line))
  keys = Map.of(known, line => (frames.key_of(page, line), page.is_fenced(line.start)))
  page.remove_frame(frames.find(page, line => numbers.has(page.tokens[line.start].line)))
  keys
}
