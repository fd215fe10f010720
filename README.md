# centerline

Thins a filled shape on a grid to a branching centerline with local widths.
