// Reads and writes PNG files with libpng. png_file.c answers the port.
import glue
import ./picture { Dimensions, Picture, Pixel }

pub data Decoded { size: Dimensions, pixels: List<Pixel> }

pub port Libpng {
  read_pixels(file: [u8]) readonly -> Decoded fails glue.LibraryError
  write_pixels(pixels: [Pixel], width: u32, height: u32) readonly -> List<u8>
    fails glue.LibraryError
}

// libpng has read `file`, and `image` has just the pixels that it found.
pub spec fn was_decoded_as(file: [u8], image: Picture) -> Bool {
  any Libpng.read_pixels(png) returned found {
    png == file and picture.is_listed_in(image, found.size, found.pixels)
  }
}

pub fn decode(file: [u8]) -> Picture {
  claim if succeeds { was_decoded_as(file, result) }

  decoded = Libpng.read_pixels(file)
  Picture.from_flat(decoded.size, decoded.pixels)
}

pub fn encode(image: Picture) -> List<u8> {
  Libpng.write_pixels(image.flat(), u32(image.width), u32(image.rows.size))
}
