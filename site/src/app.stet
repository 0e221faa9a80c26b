import browser
import ./cloak { Cloak, Pushes }
import ./paint/head
import ./paint/squid
import ./pose { Pose }
import ./shape { Shape }

fn draw(canvas: HTMLCanvasElement) {
  pen = canvas.get_context("2d") else return
  pen.fill_style = "#051022"
  pen.fill_rect(0, 0, 1260, 700)
  pen.line_cap = :round
  pen.line_join = :round
  samples: List<Pushes> = [cloak.no_pushes, [0, 0, 480, 480, 0, 0, 0, 0], [480; 8]]
  for place, pushes in samples {
    var rubber = Cloak(), posed = Pose()
    for _ in 0..100 {
      _ = rubber.tick(pushes)
      posed.tick(rubber, pushes)
    }

    pen.set_transform(130, 0, 0, 130, 210 + 420 * place, 350)
    squid.paint(pen, posed, Shape(posed), head.Face {})
  }
}

view Page() {
  <canvas
    width="1260"
    height="700"
    role="img"
    aria-label="A vampire squid"
    on.mount={draw(element)}
  ></canvas>
}
