// The files of one run, which follow one another as one input (R20).
import ./rules/joining

// In `joined`, each file's bytes begin where those of the one before it end.
pub type Batch { pub readonly joined: List<u8>, spans: List<Span> }
  claim every span in @spans { span.start <= span.end <= @joined.size }
  claim @joined == joining.joined(@files())

type Span { start: Size, end: Size }

pub spec fn Batch.files(self) -> [[u8]] {
  @spans.map(span => @joined.slice(span.start, span.end) else [])
}

pub fn Batch.new() -> Batch {
  claim result.files().is_empty()

  Batch { joined: [], spans: [] }
}

pub fn Batch.add(edit self, take file: List<u8>) {
  claim @files() == (old self).files() + [old file]

  start = @joined.size
  @joined.append(file)
  @spans.push(Span { start, end: @joined.size })
}

pub fn Batch.file_count(self) -> Size { @spans.size }

pub fn Batch.file(self, at: Size) -> [u8] {
  proved require at < @file_count()
  claim result == @files()[at]

  @joined[@spans[at].start..@spans[at].end]
}
