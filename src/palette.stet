// The picture's colors. The two hues of the dots stay distinct with red-green color blindness.
import shading { Rgb, srgb }

pub const paper: Rgb = shading.white
pub const ink: Rgb = srgb(0x30343b)
pub const rule: Rgb = srgb(0xd3d7de)
pub const forward_match: Rgb = srgb(0x1050c8)
pub const reverse_match: Rgb = srgb(0xe8420c)
pub const self_match: Rgb = srgb(0xc4c4c4)
pub const forward_gene: Rgb = srgb(0x12805c)
pub const reverse_gene: Rgb = srgb(0x8f6a00)
pub const unstranded_gene: Rgb = srgb(0x6b7280)

// The hue of a mixture of dots, given the share of them that are reverse-complement matches.
pub fn match_hue(reverse_share: F32) -> Rgb { forward_match.mix(reverse_match, reverse_share) }
