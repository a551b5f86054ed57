// Lets a test see an SVG as a viewer would, with each transform applied.
import html
import vectors { vec2 }
import ./sheet { Spot }

// Where an element's own origin and unit steps fall on the sheet.
pub data Axes { origin: Spot, x: Spot, y: Spot }

// `text` is what's directly inside the element.
pub data Element { tag: html.Tag, axes: Axes, text: Text = "", children: List<Element> = [] }

pub fn open(svg: Str) -> Element {
  var tokens = html.tokenizer(svg)
  some(:start(root)) = tokens.next() else panic("an SVG starts with a tag")
  axes = Axes { origin: vec2(0.0, 0.0), x: vec2(1.0, 0.0), y: vec2(0.0, 1.0) }
  read_element(edit tokens, root, axes)
}

fn read_element(edit tokens: html.Tokenizer, tag: html.Tag, outer: Axes) -> Element {
  var element = Element { tag, axes: outer.transformed(tag.get("transform") else "") }
  if tag.is_self_closing { return element }
  loop {
    match tokens.next() else panic("<{tag.name}> isn't closed") {
      :start(child) => element.children.push(read_element(edit tokens, child, element.axes))
      :text(text) => element.text.add(text)
      :comment(_) => {}
      :end(name) => {
        expect name == tag.name
        return element
      }
    }
  }
}

fn Axes.transformed(self, transforms: Str) -> Axes {
  var axes = self
  for transform in transforms.split(')') {
    (name, some(arguments)) = transform.trim().cut('(') else continue
    match (name, numbers_in(arguments)) {
      ("translate", [x, y]) => axes.origin = axes.spot(x, y)
      ("scale", [both]) => (axes.x, axes.y) = (axes.x.scale(both), axes.y.scale(both))
      ("scale", [x, y]) => (axes.x, axes.y) = (axes.x.scale(x), axes.y.scale(y))
      ("rotate", [degrees]) => {
        (cos, sin) = (degrees.to_radians().cos(), degrees.to_radians().sin())
        (axes.x, axes.y) = (axes.step(cos, sin), axes.step(-sin, cos))
      }
      else => panic("the transform {name} isn't known")
    }
  }

  axes
}

fn Axes.step(self, x: F64, y: F64) -> Spot { @x.scale(x) + @y.scale(y) }

pub fn Axes.spot(self, x: F64, y: F64) -> Spot { @origin + @step(x, y) }

const separators = ascii_set(" ,ML")

fn numbers_in(text: Str) -> List<F64> {
  words = text.split_in(separators).filter(word => not word.is_empty())
  words.map(word => word.to_float() else panic("{word} isn't a number"))
}

// The elements of a class, at any depth.
pub fn Element.all(self, class: Str) -> List<Element> {
  if @tag.get("class") == class { [self] } else { @children.flat_map(child => child.all(class)) }
}

pub fn Element.only(self, class: Str) -> Element {
  found = @all(class)
  expect found.size == 1
  found[0]
}

// The children with a tag's name.
pub fn Element.named(self, name: Str) -> List<Element> {
  @children.filter(child => child.tag.name == name)
}

pub fn Element.number(self, attribute: Str) -> F64 { numbers_in(@tag.get(attribute) else "0")[0] }

// Where a pair of attributes, such as cx and cy, puts the element on the sheet.
pub fn Element.spot(self, x: Str = "x", y: Str = "y") -> Spot { @axes.spot(@number(x), @number(y)) }

// Where the points of a polygon, or of a path of straight lines, fall on the sheet.
pub fn Element.spots(self, attribute: Str) -> List<Spot> {
  numbers_in(@tag.get(attribute) else "").chunks(2).map(xy => @axes.spot(xy[0], xy[1]))
}
