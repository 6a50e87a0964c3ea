import ./geometry/figures { arrange }
import ./geometry/frame { Frame }
import ./geometry/plan { parts_of }
import ./rules/castles { Castle }
import ./views/balloon { Balloon }
import ./views/pieces { HangingPiece }
import ./words { name_of }

view Page() {
  parts = parts_of(Castle.chandelier.mobile())
  frame = Frame.around(parts)

  <main>
    <svg
      class="mobile"
      role="img"
      aria-label="A castle in pieces, hanging from a balloon"
      viewBox="{frame.left} {frame.top} {frame.width()} {frame.height()}"
    >
      <Balloon/>
      for figure in arrange(parts, (part, _) => part.rest) {
        <HangingPiece figure={figure} name={name_of(parts, figure.id)}/>
      }
    </svg>
  </main>
}
