CFLAGS = -O2 -Wall -Wextra
LIBRARY = dist/c/libglacier.a
LINK = $(CC) $(CFLAGS) -iquote dist/c $(filter %.c,$^) $(LIBRARY) -pthread -lm -o $@

dist/glacier: hosts/c/main.c hosts/c/plot.c hosts/c/scenario.c $(wildcard hosts/c/*.h) $(LIBRARY)
	$(LINK)

$(LIBRARY): glacier.stet $(wildcard src/*.stet)
	stet build --lib c glacier.stet -o dist/c

dist/test_%: hosts/c/test_%.c hosts/c/check.h $(LIBRARY)
	$(LINK)
