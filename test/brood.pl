# perl brood.pl HOW COUNT MS
# Starts COUNT children, one after another, each of which calculates for MS milliseconds. HOW says
# what becomes of them:
#   waited     the parent waits for each
#   zombies    it never does
#   ignored    it ignores SIGCHLD, so the kernel drops them
#   nocldwait  it gets the same by SA_NOCLDWAIT, which /proc doesn't show
use strict;
use POSIX;

my ($how, $count, $ms) = @ARGV;
$SIG{CHLD} = 'IGNORE' if $how eq 'ignored';
sigaction(SIGCHLD, POSIX::SigAction->new('DEFAULT', POSIX::SigSet->new, SA_NOCLDWAIT))
  if $how eq 'nocldwait';

for (1 .. $count) {
  pipe(my $ended, my $alive) or die "pipe: $!";
  if ((fork // die "fork: $!") == 0) {
    1 while clock() < $ms * CLOCKS_PER_SEC / 1000;
    _exit(0);
  }
  close $alive;
  readline $ended;
  wait if $how eq 'waited';
}
