// The Go side of netip.stet. stet adds its types and a main function to this package.
package main

import "net/netip"

// A block is the four addresses that differ only in their last two bits.
const blockBits = 2

// Parse returns nil unless the text is an address and a mask length, such as 10.0.0.1/30.
func Parse(text string) *Address {
	prefix, err := netip.ParsePrefix(text)
	if err != nil {
		return nil
	}

	addr := prefix.Addr()
	family := FamilyIpv6
	if addr.Is4() {
		family = FamilyIpv4
	}

	block := netip.PrefixFrom(addr, addr.BitLen()-blockBits).Masked()
	lastByte := addr.As16()[15]
	return &Address{
		Text:     prefix.String(),
		Subnet:   prefix.Masked().String(),
		Family:   family,
		HostBits: addr.BitLen() - prefix.Bits(),
		Block:    block.Addr().String(),
		Offset:   Int(lastByte) % (1 << blockBits),
	}
}
