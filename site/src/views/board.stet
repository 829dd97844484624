// The canvas that the pond is drawn on.
import browser
import ../picture/scene
import ../play

pub view Board() {
  <canvas id="pond" role="img" aria-label="The pond" on.mount={await animate(element)}></canvas>
}

fn animate(canvas: HTMLCanvasElement) {
  var easel = scene.easel_for(canvas) else return
  loop {
    _ = await Window.next_frame()
    easel.fit()
    easel.draw(play.current)
  }
}
