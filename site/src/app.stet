import browser
import ./camera { Camera, Gaze }
import ./night { Night }
import ./paint/fields { Patchwork }
import ./paint/painter { Painter }
import ./paint/stamps { Stamps }
import ./paint/scene
import ./vector { Place }

var night = Night(1)

fn animate(canvas: HTMLCanvasElement) {
  pen = canvas.get_context("2d") else return
  stamps = Stamps()
  var patchwork = Patchwork()
  loop {
    now = await Window.next_frame()
    (width, height) = Window.size()
    canvas.width = width
    canvas.height = height
    her = Place { spot: @night.air.land.home(), height: 300.0 }
    camera = Camera.following(@night.air.land, her, Gaze {}, F64(width), F64(height))
    scene.paint(
      Painter { pen, stamps: copy stamps, camera, time: now / 100.0 },
      @night,
      edit patchwork,
    )
  }
}

view Page() {
  <main>
    <canvas
      class="scene"
      role="img"
      aria-label="The view"
      on.mount={await animate(element)}
    ></canvas>
  </main>
}
