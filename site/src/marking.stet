// What the two dialogs for marking words share.
import icons { Icon }
import ../../src/marks

pub fn toggle_mark(written: Text, is_marked: Bool) {
  if is_marked { await Server.marks.take_back(written) } else { await Server.marks.add(written) }
}

pub view SecrecyNote() {
  <p class="secrecy"><Icon name={icons.eye_off}/>"Nobody is shown who marked a word."</p>
}
