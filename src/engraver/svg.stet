// What plates and figures have in common. Coordinates are whole numbers, so that a seed gives the
// same pictures on every machine.
pub module

import markup

pub const width = 800

pub data Picture { source: Text, height: Int, description: Text }

pub fn picture(
  title: Str,
  take description: Text,
  height: Int,
  style: Html,
  body: [Html],
) -> Picture {
  document: Html = """
    <svg xmlns="http://www.w3.org/2000/svg" width="{width}" height="{height}" viewBox="0 0 {width} {height}" role="img">
    <title>{title}</title>
    <desc>{description}</desc>
    {style}{Html.join(body)}</svg>

    """
  Picture { source: document.xml(), height, description }
}

pub type Anchor = start | middle | end

// One line of words, whose baseline is at `y`.
pub fn words(text: Str, x: Int, y: Int, size: Int, class: Str, anchor: Anchor = :middle) -> Html {
  """
    <text class="{class}" x="{x}" y="{y}" font-size="{size}" text-anchor="{anchor.name}">{text}</text>

    """
}

pub fn path(class: Str, outline: Str) -> Html { "<path class=\"{class}\" d=\"{outline}\"/>\n" }

pub fn circle(class: Str, x: Int, y: Int, radius: Int) -> Html {
  "<circle class=\"{class}\" cx=\"{x}\" cy=\"{y}\" r=\"{radius}\"/>\n"
}

pub fn rect(class: Str, x: Int, y: Int, across: Int, down: Int) -> Html {
  "<rect class=\"{class}\" x=\"{x}\" y=\"{y}\" width=\"{across}\" height=\"{down}\"/>\n"
}

pub fn group(class: Str, parts: [Html]) -> Html {
  "<g class=\"{class}\">\n{Html.join(parts)}</g>\n"
}

// A group whose parts are drawn about their own origin.
pub fn placed(class: Str, transform: Str, parts: [Html]) -> Html {
  "<g class=\"{class}\" transform=\"{transform}\">\n{Html.join(parts)}</g>\n"
}
