// A browser that won't copy, for the page tests to share.
import ./copier { Copier }

pub data LockedClipboard {}

pub LockedClipboard is Copier {
  fn write(self, _text: Str) -> Copier.write { :refused }
}
