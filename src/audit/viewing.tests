// Reads a saved picture back, as a list of its elements. It shares no code with the engraver.
import html
import /src/edition

pub fn saved(files: [edition.File], name: Str) -> Text {
  files.first_where(file => file.name == name)?.contents else panic("there's no such file")
}

// `classes` has the element's own, and those of every group that it's in.
pub data Element { tag: html.Tag, classes: List<Text>, text: Text = "" }

pub fn Element.number(self, attribute: Str) -> Int {
  @tag.get(attribute)?.to_int() else panic("the element has no such number")
}

fn own_classes(tag: html.Tag) -> List<Text> { (tag.get("class") else "").words().map(c => copy c) }

pub data View { elements: List<Element> }

pub fn View.new(source: Str) -> View {
  var elements = List<Element>(), open = List<Int>()
  for token in html.tokens(source) {
    match token {
      :start(tag) => {
        inherited = open.last().map(at => copy elements[at].classes) else []
        if not tag.is_self_closing { open.push(elements.size) }
        elements.push(Element { tag, classes: inherited + own_classes(tag) })
      }
      :end(name) => expect open.pop().map(at => copy elements[at].tag.name) == name
      :text(text) => if open.last() is some(at) { elements[at].text += text }
      :comment(_) => {}
    }
  }

  expect open.is_empty()
  View { elements }
}

// The elements that have this class themselves.
pub fn View.all(self, class: Str) -> List<Element> {
  @elements.filter(each => own_classes(each.tag).has(class))
}

// What's inside each group of this class.
pub fn View.groups(self, class: Str) -> List<View> {
  var views = List<View>()
  for each in @elements.filter(each => each.classes.has(class)) {
    if own_classes(each.tag).has(class) { views.push(View { elements: [] }) }
    views[views.size - 1].elements.push(each)
  }

  views
}

pub fn View.texts(self, class: Str) -> List<Text> { @all(class).map(each => each.text) }

pub fn View.description(self) -> Text {
  @elements.first_where(each => each.tag.name == "desc")?.text else panic("it has no description")
}

data Extent { left: Int, right: Int, top: Int, bottom: Int }

// The widest of the common fonts averages under 0.6 of its size for a letter, and 0.64 for a digit.
fn extent(words: Element) -> Extent {
  (x, y, size) = (words.number("x"), words.number("y"), words.number("font-size"))
  across = words.text.char_list().sum(c => if c is '0'..='9' { 64 } else { 60 }) * size / 100
  left = match words.tag.get("text-anchor") {
    some("start") => x
    some("end") => x - across
    else => x - across / 2
  }

  Extent { left, right: left + across, top: y - size * 4 / 5, bottom: y + size / 4 }
}

// No words are cut off, and none overlap.
pub fn View.check_words(self) {
  (width, height) = (@elements[0].number("width"), @elements[0].number("height"))
  extents = @elements.filter(each => each.tag.name == "text").map(each => extent(each))
  for at, one in extents {
    expect 0 <= one.left and one.right <= width and 0 <= one.top and one.bottom <= height
    for other in extents[..at] {
      expect one.right <= other.left
        or other.right <= one.left
        or one.bottom <= other.top
        or other.bottom <= one.top
    }
  }
}
