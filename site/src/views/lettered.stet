// A line of the picture's text, drawn just as wide as the layout took it to be.
import ../picture/lettering { Line }

pub view Lettered(line: Line, ...text) {
  <text ... font-size={line.font_size} textLength={line.width} lengthAdjust="spacingAndGlyphs">
    {line.text}
  </text>
}
