// The button that adds music files, and what became of those that were refused.
import icons { Icon }
import uploads
import ../state/intake

pub view AddFiles() {
  fn add(files: List<File>) {
    if not intake.is_adding { intake.forget_refusals() }
    intake.add_files(files)
  }

  <uploads.DropZone class="zone" on.files={add(value)}>
    <uploads.FileButton on.files={add(value)}>
      <Icon name={icons.file_music}/>"Add music files"
    </uploads.FileButton>
    <p class="hint">"They stay in this browser."</p>
  </uploads.DropZone>
  if intake.is_adding {
    <p class="reading hint" role="status">{intake.progress}</p>
  }
  if not intake.refused.is_empty() {
    <div class="alert warning" role="alert">
      <ul class="refused">
        for at, file in intake.refused key at {
          <li><b>{file.name}</b>" wasn't added. {file.refusal.reason}"</li>
        }
      </ul>
      <button
        class="ghost icon small"
        aria-label="Dismiss the refused files"
        on.click={intake.forget_refusals()}
      >
        <Icon name={icons.x}/>
      </button>
    </div>
  }
}
