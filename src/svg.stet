// What the strips and the section share. One unit in a picture is a tenth of a millimeter on paper.
import markup
import ./units { Tenths }

// The margin that printers may not reach.
pub const margin: Tenths = 150

pub const corrected_notice = "Corrected by metered dips."

// Without the @page rule, a browser adds margins of its own and shrinks the picture to fit them.
pub fn page(title: Str, width: Tenths, height: Tenths, parts: [Html]) -> Text {
  content: Html = """
    <title>{title}</title>
    <rect width="{width}" height="{height}" fill="white"/>
    {parts}
    """

  // An Html can't have a style inside an svg, so this is plain text. Only add numbers to it.
  """
    <svg xmlns="http://www.w3.org/2000/svg" width="{mm(width)}" height="{mm(height)}" viewBox="0 0 {width} {height}" font-family="Helvetica, Arial, sans-serif">
    <style>@page \{ size: {mm(width)} {mm(height)}; margin: 0 }</style>
    {content.xml()}</svg>

    """
}

fn mm(length: Tenths) -> Text { "{length / 10}.{length % 10}mm" }

// Returns `size`, or a smaller font size if the text would otherwise be wider than `room`.
pub fn size_to_fit(text: Str, size: Tenths, room: Tenths) -> Tenths {
  // No digit, and no ordinary mix of letters, is wider than 0.6 of the font's size.
  max(min(size, room * 10 / (6 * max(text.char_count(), 1))), 1)
}

pub fn heading(text: Str, y: Tenths, room: Tenths) -> Html {
  size = size_to_fit(text, 56, room)
  "<text x='{margin}' y='{y}' font-size='{size}' font-weight='bold'>{text}</text>\n"
}

pub fn note(text: Str, x: Tenths, y: Tenths) -> Html {
  "<text x='{x}' y='{y}' font-size='30' fill='#333'>{text}</text>\n"
}
