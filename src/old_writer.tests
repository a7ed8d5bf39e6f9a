// Makes panel files with the old C writer, so that a test's input doesn't depend on this program.
import ./old_module { OldModule }
import ./picture { Picture }

pub fn old_panel(art: Picture, border: u32 = 0) -> List<u8> {
  OldModule.save(art.flat(), u32(art.width), u32(art.rows.size), border)
}
