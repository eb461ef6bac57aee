// Choosing a photo, and the part of it to type.
import page { Rect }
import uploads
import extra/zoomable/cropper { Cropper }
import ../rules/drawing
import ../state/darkroom { Photo }
import ./drawing_canvas { DrawingCanvas }

pub view PhotoPicker() {
  <uploads.DropZone on.files={open(value)}>
    if darkroom.chosen is some(photo) {
      <Framing key={photo.number} photo={photo}/>
    } else {
      <div class="empty">
        <p>"Drop a photo here. A face that fills the frame works best."</p>
        <Chooser/>
      </div>
    }
  </uploads.DropZone>
}

fn open(files: [File]) {
  if files.first() is some(file) { darkroom.open(file) }
}

view Chooser() {
  <uploads.FileButton accept="image/*" multiple={false} on.files={open(value)}>
    "Choose a photo"
  </uploads.FileButton>
  <small class="muted">"It never leaves this device."</small>
  if darkroom.is_unreadable {
    <p class="danger" role="alert">"That file couldn’t be read as a picture."</p>
  }
}

// A cropper can't start from a given part. So on coming back to a photo, the player is shown the
// picture that they made, until they ask to frame it again.
view Framing(photo: Photo) {
  var is_cropping = darkroom.print is none

  <div class="workbench">
    if @is_cropping { <Frame photo={photo}/> } else { <Print/> }
    <div class="stack">
      if @is_cropping {
        <p class="muted">"Zoom and drag until the face fills the frame."</p>
        <Print/>
      } else {
        <button on.click={@is_cropping = true}>"Frame it again"</button>
      }
      <Chooser/>
    </div>
  </div>
}

view Frame(photo: Photo) {
  var part = Rect { x: 0.0, y: 0.0, width: 1.0, height: 1.0 }

  task develop {
    restart on @part

    darkroom.crop(@part)
  }

  <Cropper label="Your photo" part={edit @part} shape={F64(drawing.width) / F64(drawing.height)}>
    <img file={photo.file} alt=""/>
  </Cropper>
}

view Print() {
  if darkroom.print is some(print) {
    <DrawingCanvas class="print" picture={print} role="img" aria-label="The picture to type"/>
  }
}
