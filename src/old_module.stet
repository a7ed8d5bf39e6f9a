// Calls the old C module in legacy/. old_module.c answers the port.
import glue
import ./picture { Dimensions, Picture, Pixel }

pub data Sizes { original: Dimensions, minimum: Dimensions }

pub port OldModule {
  // The writer that this program replaces. Only tests call it.
  save(pixels: [Pixel], width: u32, height: u32, border: u32) readonly -> List<u8>
    fails glue.LibraryError

  measure(file: [u8]) readonly -> Sizes fails glue.LibraryError
  draw_pixels(file: [u8], width: u32, height: u32) readonly -> List<Pixel> fails glue.LibraryError
}

pub fn draw(file: [u8], size: Dimensions) -> Picture {
  Picture.from_flat(size, OldModule.draw_pixels(file, u32(size.width), u32(size.height)))
}
