// The Go side of netip.stet. stet adds its types and a main function to this package.
package main

import (
	"net/netip"
	"strings"
	"unicode"
)

// A block is the four addresses that differ only in their last two bits.
const blockBits = 2

// Parse returns nil unless the text is an address and a mask length, such as 10.0.0.1/30.
func Parse(text string) *Address {
	prefix, err := netip.ParsePrefix(text)
	if err != nil {
		return nil
	}

	address := describe(prefix)
	return &address
}

// FindAll returns each address that's a word of the text, without any mask that follows it.
func FindAll(text string) []Address {
	var found []Address
	for _, word := range strings.FieldsFunc(text, endsWord) {
		if addr, err := netip.ParseAddr(unpadded(word)); err == nil {
			address := describe(netip.PrefixFrom(addr, addr.BitLen()))
			address.Text, address.HasMask = addr.String(), false
			found = append(found, address)
		}
	}

	return found
}

// unpadded drops the leading zeros of four dotted numbers, which netip refuses as maybe octal.
func unpadded(word string) string {
	if strings.Count(word, ".") != 3 || strings.Trim(word, ".0123456789") != "" {
		return word
	}

	numbers := strings.Split(word, ".")
	for at, number := range numbers {
		for len(number) > 1 && number[0] == '0' {
			number = number[1:]
		}

		numbers[at] = number
	}

	return strings.Join(numbers, ".")
}

func endsWord(c rune) bool {
	return !unicode.IsLetter(c) && !unicode.IsDigit(c) && c != '.' && c != ':'
}

func describe(prefix netip.Prefix) Address {
	addr := prefix.Addr()
	family := FamilyIpv6
	if addr.Is4() {
		family = FamilyIpv4
	}

	block := netip.PrefixFrom(addr, addr.BitLen()-blockBits).Masked()
	lastByte := addr.As16()[15]
	return Address{
		Text:     prefix.String(),
		Subnet:   prefix.Masked().String(),
		Family:   family,
		HostBits: addr.BitLen() - prefix.Bits(),
		Block:    block.Addr().String(),
		Offset:   Int(lastByte) % (1 << blockBits),
		HasMask:  true,
	}
}
