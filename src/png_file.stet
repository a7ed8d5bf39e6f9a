// Reads and writes PNG files with libpng. png_file.c answers the port.
import glue
import ./picture { Dimensions, Picture, Pixel }

pub data Decoded { size: Dimensions, pixels: List<Pixel> }

pub port Libpng {
  read_pixels(file: [u8]) readonly -> Decoded fails glue.LibraryError
  write_pixels(pixels: [Pixel], width: u32, height: u32) readonly -> List<u8>
    fails glue.LibraryError
}

pub fn decode(file: [u8]) -> Picture {
  decoded = Libpng.read_pixels(file)
  Picture.from_flat(decoded.size, decoded.pixels)
}

pub fn encode(image: Picture) -> List<u8> {
  Libpng.write_pixels(image.flat(), u32(image.width), u32(image.rows.size))
}
