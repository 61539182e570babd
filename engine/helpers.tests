// What the engine's tests share.
import ../core/assembler { assemble }
import ../core/image { Image }

pub fn image_of(source: Str) -> Image {
  assembly = assemble(source)
  Image.new(assembly.program, assembly.handlers)
}
