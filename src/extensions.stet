// Tells recordings and companions from other files, by their extensions.
import ./words { words_of }

const recording_extensions = words_of("""
  3g2 3ga 3gp 3gpp aac ac3 aif aifc aiff amr ape asf au avi awb bwf caf ds2 dss dv dvf flac flv gsm
  m2ts m4a m4b m4v mka mkv mod mov mp2 mp3 mp4 mpeg mpg mpga msv mts mxf oga ogg ogv opus qcp ra rm
  spx ts vob w64 wav weba webm wma wmv wv
  """)

const transcript_extensions = words_of("ass eaf lrc sbv srt ssa sub textgrid transcript trs vtt")

const notes_extensions = words_of("md nfo note notes text txt")
const document_extensions = words_of("doc docx odt pdf rtf")

pub type Role = recording(stem: Text) | companion(is_plain_text: Bool)

pub fn recording_stem(name: Str) -> Str? {
  (stem, extension) = name.cut_last('.')
  if recording_extensions.has((try extension).lower_ascii()) { stem } else { none }
}

// Returns none for a file that's neither a recording nor a companion.
pub fn role_of(name: Str) -> Role? {
  if recording_stem(name) is some(stem) { return :recording(stem) }
  extension = (try name.cut_last('.').1).lower_ascii()
  is_plain_text = transcript_extensions.has(extension) or notes_extensions.has(extension)
  if is_plain_text or document_extensions.has(extension) { :companion(is_plain_text) } else { none }
}

pub fn is_for_transcripts(extension: Str) -> Bool {
  transcript_extensions.has(extension.lower_ascii())
}
