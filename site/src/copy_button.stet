import icons { Icon }
import widgets/toasts

pub view CopyButton(label: Str, text: Str) {
  <button
    type="button"
    on.click={
      if await Clipboard.write(text) {
        toasts.show("Copied.", kind: :success)
      } else {
        toasts.show("This browser wouldn't copy it.", kind: :error)
      }
    }
  >
    <Icon name={icons.clipboard_copy}/>
    {label}
  </button>
}
