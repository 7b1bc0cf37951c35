// The screen readers. There's no "other", since its reports would be about different programs.
pub table Software | label: Str            | runs_on: Str {
  jaws             | "JAWS"                | "Windows"
  nvda             | "NVDA"                | "Windows"
  narrator         | "Narrator"            | "Windows"
  supernova        | "SuperNova"           | "Windows"
  voiceover_iphone | "VoiceOver on iPhone" | "Also iPad"
  voiceover_mac    | "VoiceOver on Mac"    | "macOS"
  talkback         | "TalkBack"            | "Android"
  chromevox        | "ChromeVox"           | "Chromebook"
  orca             | "Orca"                | "Linux"
}
