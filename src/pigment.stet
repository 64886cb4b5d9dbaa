// Measures the colors that pictures are painted in, and turns them into the terminal's.
import shading { Rgb }
import extra/tui { Color }

pub fn brightness(color: Rgb) -> F32 { 0.21 * color.r + 0.72 * color.g + 0.07 * color.b }

pub fn color_of(color: Rgb) -> Color {
  encoded = color.to_srgb()
  :rgb(byte_of(encoded.r), byte_of(encoded.g), byte_of(encoded.b))
}

pub fn byte_of(level: F32) -> u8 { u8(F64(level * 255).round().to_int_clamped(0, 255)) }
