// Choosing a photo, and the part of it to type.
import page { Rect }
import uploads
import extra/zoomable/cropper { Cropper }
import ../rules/drawing
import ../state/darkroom { Photo }
import ./drawing_canvas { DrawingCanvas }

pub view PhotoPicker() {
  <uploads.DropZone on.files={open(value)}>
    if darkroom.chosen is some(photo) {
      <Framing key={photo.number} photo={photo}/>
    } else {
      <div class="empty">
        <p>"Drop a photo here. A face that fills the frame works best."</p>
        <Chooser/>
      </div>
    }
  </uploads.DropZone>
}

fn open(files: [File]) {
  if files.first() is some(file) { darkroom.open(file) }
}

view Chooser() {
  <uploads.FileButton accept="image/*" multiple={false} on.files={open(value)}>
    "Choose a photo"
  </uploads.FileButton>
  <small class="muted">"It never leaves this device."</small>
  if darkroom.is_unreadable {
    <p class="danger" role="alert">"That file couldn’t be read as a picture."</p>
  }
}

view Framing(photo: Photo) {
  var part = Rect { x: 0.0, y: 0.0, width: 1.0, height: 1.0 }

  task develop {
    restart on @part

    darkroom.crop(@part)
  }

  <div class="workbench">
    <Cropper label="Your photo" part={edit @part} shape={F64(drawing.width) / F64(drawing.height)}>
      <img file={photo.file} alt=""/>
    </Cropper>
    <div class="stack">
      <p class="muted">"Zoom and drag until the face fills the frame."</p>
      if darkroom.print is some(print) {
        <DrawingCanvas class="print" picture={print} role="img" aria-label="The picture to type"/>
      }
      <Chooser/>
    </div>
  </div>
}
