// The notices of stored work that has gone. They stay in sight until they're dismissed.
import browser
import icons { Icon }
import ../state/losses

pub view Notices() {
  <div class="notices" role="log" aria-label="Notices" tabindex="-1">
    for loss in losses.notices {
      <div class="alert warning notice">
        <p>{loss.words}</p>
        <button class="small" on.click={Files.download(File([loss.contents], loss.file_name))}>
          "Save it as a file"
        </button>
        // The second click of a double-click would land on the notice that has moved up.
        <button
          class="ghost icon small"
          aria-label="Dismiss"
          on.click={if event.click_count != 2 { losses.dismiss(loss.id) }}
        >
          <Icon name={icons.x}/>
        </button>
      </div>
    }
  </div>
}
