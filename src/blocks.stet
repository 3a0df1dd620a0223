// A block is some of the links to one template. A search reads only the blocks that it needs.
import bytes { Bytes }
import ./pairs { Page }

pub data Block { template: Page, at: Size, links: Size }

pub Block is Bytes
