// The files of one run, which follow one another as one input (R20).
import ./rules/joining

// Each file's bytes begin where those of the one before it end.
pub type Batch { pub readonly bytes: List<u8>, spans: List<Span> }
  claim every span in @spans { span.start <= span.end <= @bytes.size }
  claim @bytes == joining.joined(@files())

type Span { start: Size, end: Size }

pub spec fn Batch.files(self) -> [[u8]] {
  @spans.map(span => @bytes.slice(span.start, span.end) else [])
}

pub fn Batch.new() -> Batch {
  claim result.files().is_empty()

  Batch { bytes: [], spans: [] }
}

pub fn Batch.add(edit self, take file: List<u8>) {
  claim @files() == (old self).files() + [old file]

  start = @bytes.size
  @bytes.append(file)
  @spans.push(Span { start, end: @bytes.size })
}

pub fn Batch.file_count(self) -> Size { @spans.size }

pub fn Batch.file(self, at: Size) -> [u8] {
  proved require at < @file_count()
  claim result == @files()[at]

  @bytes[@spans[at].start..@spans[at].end]
}
