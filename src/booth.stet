// The spray booth, which is cleaned while empty hooks pass through it.
import ./colors { Color, cleaning_hooks }

pub type Booth {
  pub readonly color: Color? = none,   // the last color that it sprayed
  pub readonly empty_hooks: Size = 0,  // how many have passed since then
}

pub fn Booth.new() -> Booth { Booth {} }

pub spec fn Booth.is_clean_for(self, next: Color) -> Bool {
  if @color is some(last) { @empty_hooks >= cleaning_hooks(last, next) } else { true }
}

pub fn Booth.spray(edit self, color: Color) {
  // **Cleaning.** A new color never reaches the booth before enough empty hooks have passed.
  proved require @is_clean_for(color)

  @color = color
  @empty_hooks = 0
}

pub fn Booth.pass_empty_hook(edit self) { @empty_hooks += 1 }
