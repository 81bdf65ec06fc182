// Letters a comic page, and prints it as SVG. A scene takes as many panels as its dialogue needs.
import balloons {
  Breaking, Direction, Lettering, Oval, Panel, Passage, PassageWord, Point, Rect, Region, Word,
  lay_out_broken,
}
import markup
import ./drawing

// A real program asks its font for each word's width. This one uses a monospaced font.
const font_size = 15
const letter_width = 9
const lettering = Lettering { line_height: 17, space_width: letter_width, padding: 4, gap: 8 }
const breaking = Breaking { word_limit: 20, mark: Word { text: "...", width: 3 * letter_width } }

const panel_width = 520
const panel_height = 380
const gutter = 16
const panels_per_row = 2

// The mouths are measured from the panel's top left corner.
data Scene { mouths: List<Point>, direction: Direction = :left_to_right, dialogue: List<Passage> }

// Its first sentence is too long for one panel.
const complaint = """
  I have sailed for forty years, through fog and ice and two small wars, with a cook who couldn't
  cook and a mate who couldn't swim, around every cape that has a name and several that are still
  waiting for one, past whales and pirates and inspectors of customs, and in all that time, in all
  those waters, by day or by night, whatever the charts or the weather or the owners had to say
  about it, I never once ran aground on a salad. I want a new bow. I want an apology. And I want
  that light back where it belongs by sunset.
  """

const scenes = [
  Scene {
    mouths: [Point(150, 335), Point(380, 325)],
    dialogue: [
      says(0, "The lighthouse has been dark for three nights now."),
      says(1, "I know."),
      says(1, "I borrowed the bulb."),
    ],
  },
  Scene {
    mouths: [Point(90, 335), Point(270, 345), Point(700, 250)],
    dialogue: [
      says(1, "My tomatoes needed the light."),
      says(0, "There are ships out there!"),
      says(2, "Not any more!"),
    ],
  },
  Scene {
    mouths: [Point(110, 340), Point(410, 340)],
    dialogue: [
      says(0, "Who was that?"),
      says(1, "The captain. He has been living in my greenhouse since Tuesday."),
      says(0, "And where is his ship?"),
      says(1, "Mostly in the greenhouse too."),
      says(0, "You will put that bulb back tonight, and you will tell him that you're sorry."),
      says(1, "All right."),
      says(1, "But taste one of these first."),
    ],
  },
  Scene {
    mouths: [Point(400, 335), Point(130, 335)],
    direction: :right_to_left,
    dialogue: [
      says(0, "This is the best tomato that I have ever eaten."),
      says(1, "It even makes you read from right to left."),
    ],
  },
  Scene {
    mouths: [Point(260, 335)],
    dialogue: [says(0, "Well."), says(0, "Ships do have radar."), says(0, "Don't they?")],
  },
  Scene {
    mouths: [Point(130, 300), Point(400, 300)],
    dialogue: [says(0, complaint), says(1, "Tomato?")],
  },
]

data NoRoom { panel: Size }

fn says(speaker: Size, text: Str) -> Passage {
  words = text.words().map(word => PassageWord {
    text: word,
    width: letter_width * word.char_count(),
    ends_sentence: [".", "?", "!"].any(stop => word.ends_with(stop)),
  })

  Passage { speaker, words }
}

// The page's panel at this index, with a face to keep clear around each mouth.
fn Scene.panel(self, index: Size) -> Panel {
  left = gutter + index % panels_per_row * (panel_width + gutter)
  top = gutter + index / panels_per_row * (panel_height + gutter)
  frame = Rect { left, top, right: left + panel_width, bottom: top + panel_height }
  mouths = @mouths.map(mouth => Point(left + mouth.x, top + mouth.y))
  faces = mouths.filter(mouth => frame.holds(mouth)).map(mouth => {
    Region.oval(Oval { center: Point(mouth.x, mouth.y - 22), radius_x: 38, radius_y: 46 })
  })

  Panel { frame, mouths, keep_clear: faces, direction: @direction }
}

fn main() {
  var pictures = List<Html>()
  for scene in scenes {
    var speeches = scene.dialogue
    while not speeches.is_empty() {
      panel = scene.panel(pictures.size)
      layout = lay_out_broken(panel, speeches, lettering, breaking)
      if layout.balloons.is_empty() { fail NoRoom { panel: pictures.size } }
      pictures.push(drawing.panel_picture(panel, layout.balloons, font_size))
      speeches = layout.deferred
    }
  }

  width = gutter + panels_per_row * (panel_width + gutter)
  height = gutter + pictures.size.ceil_div(panels_per_row) * (panel_height + gutter)
  Console.print(drawing.page(width, height, pictures).xml())
}
