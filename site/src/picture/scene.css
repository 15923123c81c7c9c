.scene { display: block; width: 100cqw; height: 100cqh; user-select: none; }
