// Reads artwork or an ornament layer, which is a PNG or a panel.
import ./old_module { OldModule }
import ./picture { Picture }
import ./png_file

// `image` has just the pixels that libpng found in `file`, or that the old module drew from it.
pub spec fn was_decoded_as(file: [u8], image: Picture) -> Bool {
  if file.starts_with("PANL") {
    was_drawn_at_original_size(file, image)
  } else {
    png_file.was_decoded_as(file, image)
  }
}

spec fn was_drawn_at_original_size(file: [u8], image: Picture) -> Bool {
  any OldModule.measure(measured) returned sizes {
    any OldModule.draw_pixels(drawn, width, height) returned pixels {
      measured == file
        and drawn == file
        and width == sizes.original.width
        and height == sizes.original.height
        and picture.is_listed_in(image, sizes.original, pixels)
    }
  }
}

pub fn decode(file: [u8]) -> Picture {
  claim if succeeds { was_decoded_as(file, result) }

  if file.starts_with("PANL") {
    old_module.draw(file, OldModule.measure(file).original)
  } else {
    png_file.decode(file)
  }
}
